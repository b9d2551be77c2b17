// Chooses which expansions fall back. Each has a saving: the number of characters by which its
// short form is shorter than its full form. That may be zero, or even negative.

pub type Form = full | short

// The characters that a choice of forms saves on the first `count` expansions.
pub spec fn saved(savings: [Int], forms: [Form], count: Int) -> Int {
  if not (0 < count <= min(savings.size, forms.size)) { return 0 }
  saved(savings, forms, count - 1) + if forms[count - 1] is :short { savings[count - 1] } else { 0 }
}

// Whether the fallbacks are the latest ones that help, with none to spare.
pub spec fn is_late_and_needed(savings: [Int], forms: [Form], excess: Int) -> Bool {
  forms.size == savings.size and every index in 0..forms.size {
    if forms[index] is :short {
      savings[index] > 0
        and saved(savings, forms, forms.size) - saved(savings, forms, index + 1) < excess
        and every later in index..forms.size {
          if savings[later] > 0 { forms[later] is :short }
        }
    }
  }
}

// `excess` is how far over its budget the crawl is with every form full, so it's zero or less if
// that fits. Returns none if no choice of forms saves that much.
pub fn choose_forms(savings: [Int], excess: Int) -> List<Form>? {
  claim if result is some(forms) {
    saved(savings, forms, savings.size) >= excess and is_late_and_needed(savings, forms, excess)
  }

  claim if result is none {
    every forms: List<Form> { saved(savings, forms, savings.size) < excess }
  }

  // Every expansion from `cut` on falls back, if that makes it shorter.
  var cut = savings.size, left = excess
  while left > 0 {
    invariant left == excess - (most_saved(savings, savings.size) - most_saved(savings, cut))

    // Stopping any sooner would have saved too little.
    invariant every index in cut..savings.size {
      most_saved(savings, savings.size) - most_saved(savings, index + 1) < excess
    }

    if cut == 0 { return none }

    cut -= 1
    left -= max(savings[cut], 0)
  }

  forms = short_from(savings, cut)

  // From the cut on, these forms save all that can be saved.
  prove every count in cut..=savings.size {
    saved(savings, forms, count) == most_saved(savings, count) - most_saved(savings, cut)
  }

  forms
}

// The forms when every expansion from `cut` on falls back, if that makes it shorter.
pub fn short_from(savings: [Int], cut: Int) -> List<Form> {
  List.filled_by(savings.size, index => {
    if index >= cut and savings[index] > 0 { Form.short } else { Form.full }
  })
}

// The same forms, but full up to and including the one at `last`.
pub spec fn full_through(forms: [Form], last: Int) -> [Form] {
  claim result.size == forms.size

  range_list(0, forms.size).map(index => if index <= last { Form.full } else { forms[index] })
}

// What's still saved once the forms through `last` are full.
pub proof fn saved_after(savings: [Int], forms: [Form], last: Int, count: Int) {
  require forms.size == savings.size, 0 <= last < forms.size, 0 <= count <= forms.size
  claim saved(savings, full_through(forms, last), count)
    == saved(savings, forms, count) - saved(savings, forms, min(last + 1, count))
}

spec fn most_saved(savings: [Int], count: Int) -> Int {
  if not (0 < count <= savings.size) { return 0 }
  most_saved(savings, count - 1) + max(savings[count - 1], 0)
}
