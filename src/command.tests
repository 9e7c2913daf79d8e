expect parse("  Ember ") == :move(:play(:ember), :nothing)
expect parse("E") == :move(:play(:ember), :nothing)
expect parse(each("i no 5", " Island  NO 5 ")) == :move(:play(:island), :note(5))
expect parse("PASS No 5") == :move(:pass, :note(5))

expect parse("i no {each("0", "9", "-7", "99999999999999999999")}")
  == :move(:play(:island), :other_number)

expect parse("e e") == :unknown
expect parse("q") == :quit
expect parse("review two") == :unknown
expect parse(" Review  ME 2") == :review(:you, 2)
expect parse(each("review me two", "review me 1 2", "review me me", "review 1 me")) == :unknown
expect parse("RETRY") == :retry(none, 1)
expect parse("Retry 2 5") == :retry(2, 5)
expect parse(each("retry x", "retry 1 x", "retry 1 2 3", "retry me", "back 1")) == :unknown
expect parse(" \t") == :proceed
