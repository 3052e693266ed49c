import ./grade { Grade }
import ./puzzle { Miss }

// Whether a number is in the range that some words give, as "2 to 6" or "400 or more".
fn is_in(range: Str, number: Int) -> Bool {
  match range.words().filter_map(word => word.to_int()) {
    [low, high] => low <= number <= high
    [low] => range.contains("or more") and low <= number
    else => panic("a range has one or two numbers")
  }
}

test "a maze that has all that a refusal asks for suits the age, and no other does" {
  wanted = each(Grade.all)
  nothing = Measures { forks: 0, deepest: 0, temptation: 0, past_exit: 0 }
  message = refusal(:unsuitable(Miss { cell_size: 5, cell_count: 2, measures: nothing }), Request {
    shape: :square,
    grade: wanted,
    seed: 1,
  })

  sentence = (message.cut_text("who need ").1 else panic("it says what's needed")).cut('.').0
  listed = sentence.replace(" and ", ",")
  needs = listed.split(',').list()
  for temptation in [0, 29, 30, 79, 80, 179, 180, 399, 400, 9999] {
    for forks in wanted.forks.low - 1..=wanted.forks.high + 1 {
      for deepest in wanted.deepest.low - 1..=wanted.deepest.high + 1 {
        has_all = [("forks", forks), ("dead end", deepest), ("temptation", temptation)].all(
          ((name, number)) => needs.all(need => not need.contains(name) or is_in(need, number))
        )

        expect has_all == Measures { forks, deepest, temptation, past_exit: 0 }.suits(wanted)
      }
    }
  }
}

test "a refusal names the steps past the exit only if there are too many" {
  (age, most) = each((4, 6), (6, 12), (8, 20), (10, 32), (12, 60))
  request = Request { shape: :square, grade: Grade.for_age(age), seed: 1 }
  [at_limit, over] = [most, most + 1].map(past_exit => {
    measures = Measures { forks: 1, deepest: 99, temptation: 99, past_exit }
    refusal(:unsuitable(Miss { cell_size: 5, cell_count: 200, measures }), request)
  }) else panic("there are two lengths")

  expect at_limit.contains("temptation 99. Try another")
  expect over.contains(
    "99. It ran on for {most + 1} steps past the exit, and the most is {most}. Try another"
  )
}
