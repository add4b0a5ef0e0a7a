import ./helpers { addition_to }

fn gain_of(text: Str) -> Text { gain(addition_to(text, :same_end)) }

test gain_of {
  "0\n1\n5\n2"                    => "adds 0.5 per step"
  "2020-01-01 9\n2020-01-04 3"    => "takes away 2 per day"
  "2000-01-01 1\n2008-01-01 2923" => "adds 365.2 per year"
  "2000-01 1\n2010-01 121"        => "adds 12 per year"
}
