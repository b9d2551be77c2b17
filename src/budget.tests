test "nothing falls back while the full forms fit" {
  expect choose_forms([3, 4], each(-5, 0)) == [:full, :full]
  expect choose_forms([], 0) == []
}

test "the later expansions fall back first, until the crawl fits" {
  expect choose_forms([3, 4, 2], each(1, 2)) == [:full, :full, :short]
  expect choose_forms([3, 4, 2], each(3, 6)) == [:full, :short, :short]
  expect choose_forms([3, 4, 2], each(7, 9)) == [:short, :short, :short]
}

test "a short form that saves nothing isn't used" {
  expect choose_forms([3, 0, -2], 3) == [:short, :full, :full]
}

test "there's no choice when every saving together is too little" {
  expect choose_forms([3, 4, 2], 10) is none
  expect choose_forms([], 1) is none
}
