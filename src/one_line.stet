// Fits a crawl to one line of the budget, if it can.
import ./airing { aired, are_clean_lines, has_shorter_form }
import ./budget { Form, full_through }
import ./draft { is_clean_line }
import ./search { Hit }

// `forms` has the form that each hit was written in.
pub data Line { text: Text, forms: List<Form>, fits: Bool }

pub fn fit(draft: Str, hits: [Hit], max_chars: Size) -> Line {
  proved require search.are_in_order(draft, hits)
  claim result.forms.size == hits.size and result.text.bytes == aired(draft, hits, result.forms)
  claim if are_clean_lines(draft, hits) { is_clean_line(utf8_chars(result.text)) }

  // If any choice of forms fits, the text does.
  claim every choice: List<Form> {
    if choice.size == hits.size and aired(draft, hits, choice).char_count() <= max_chars {
      result.text.char_count() <= max_chars
    }
  }

  // Otherwise it's said not to fit, and every form is short.
  claim result.fits == (result.text.char_count() <= max_chars)
  claim if not result.fits {
    every form in result.forms { form is :short }
  }

  // In a text that fits, a fallback makes it shorter, and all the later ones that would are made
  // too.
  claim every index, form in result.forms {
    if result.fits and form is :short {
      has_shorter_form(draft, hits, hits[index]) and every later in index..hits.size {
        if has_shorter_form(draft, hits, hits[later]) { result.forms[later] is :short }
      }
    }
  }

  // No fallback is to spare: with it and those before it written in full, the text wouldn't fit.
  claim every index, form in result.forms {
    if result.fits and form is :short {
      aired(draft, hits, full_through(result.forms, index)).char_count() > max_chars
    }
  }

  all_full = List.filled(hits.size, Form.full)
  excess = airing.write(draft, hits, all_full).char_count() - max_chars
  savings = airing.savings_of(draft, hits)
  chosen = budget.choose_forms(savings, excess)
  fits = chosen is not none
  forms = chosen else List.filled(hits.size, Form.short)
  text = airing.write(draft, hits, forms)

  prove every choice: List<Form> {
    if choice.size == hits.size {
      aired(draft, hits, choice).char_count()
        == max_chars + excess - budget.saved(savings, choice, hits.size)
    }
  } by {
    airing.length_after_savings(draft, hits, savings, all_full, choice)
  }

  prove every index in 0..hits.size {
    aired(draft, hits, full_through(forms, index)).char_count()
      == text.char_count() + budget.saved(savings, forms, index + 1)
  } by {
    budget.saved_after(savings, forms, index, hits.size)
  }

  Line { text, forms, fits }
}
