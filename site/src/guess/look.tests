import ../rules/helpers { at, report_of }

fn look_of(text: Str) -> Look { look_at(report_of("Hull|{text}"), at("B1")) }

test look_of {
  "1,200*"   => :amount
  "12 (a)"   => :noted_amount
  "≤ 0.5%"   => :bound
  "NIL"      => :nil
  "—"        => :plain_dash
  "$ -"      => :other_dash
  "—*"       => :other_dash
  "N/A"      => :placeholder
  "#"        => :number_sign
  "2024"     => :other
  "2024 (a)" => :other
  "5–14"     => :other
  "closed"   => :other
  ""         => :other
}
