// The reasons for which a description is refused.

part of locale

pub type Problem =
  | not_ten_digits
  | empty
  | invisible
  | has_digit
  | disturbs_digits
  | same_as(Text)
  | bad_pattern(InvalidPattern)
  | wrong_symbols
  | no_sign
  | looks_negative
  | starts_fraction
  | bad_short_form(InvalidShortForm)
  | bad_plural_rule(InvalidPluralRule)

// `field` names the field of the Description that's at fault.
pub data InvalidLocale { field: Text, problem: Problem }

pub InvalidLocale is Shown {
  fn text(self) -> Text {
    reason = match @problem {
      :not_ten_digits => "must be ten different characters, from zero to nine"
      :empty => "can't be empty"
      :invisible => "must have a character that can be seen"
      :has_digit => "can't have a digit in it"
      :disturbs_digits => "can't have a character that could move or erase digits"
      :same_as(other) => "must differ from {other}"
      :bad_pattern(problem) => "{problem.message}"
      :wrong_symbols =>
        "must have one ¤ if it's for money, one % if it's for percents, and no others"
      :no_sign => "must write a negative number differently from a positive one"
      :looks_negative => "can't make a positive number look negative"
      :starts_fraction => "can't put a decimal separator just before the digits"
      :bad_short_form(problem) => "{problem}"
      :bad_plural_rule(problem) => "{problem}"
    }

    "the locale's {@field} {reason}"
  }
}

// The ways in which text beside the digits can mislead. The same checks find them in a field and in
// a table's row, but each of those has its own type of reason.
table Harm        | in_field: Problem | in_row: ShortFormFault {
  has_digit       | :has_digit        | :has_digit
  disturbs_digits | :disturbs_digits  | :disturbs_digits
  looks_negative  | :looks_negative   | :looks_negative
  starts_fraction | :starts_fraction  | :starts_fraction
}

fn refuse(field: Str, take problem: Problem) -> never fails InvalidLocale {
  fail InvalidLocale { field, problem }
}

fn refuse_row(field: Str, magnitude: u16, take fault: ShortFormFault) -> never fails InvalidLocale {
  refuse(field, :bad_short_form(InvalidShortForm { magnitude, fault }))
}
