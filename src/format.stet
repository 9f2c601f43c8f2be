// Wording that several screens share.

pub fn dollars(amount: Int) -> Text {
  if amount < 0 { "-${(-amount).with_commas()}" } else { "${amount.with_commas()}" }
}

expect dollars(0) == "$0" and dollars(12500) == "$12,500" and dollars(-80) == "-$80"
