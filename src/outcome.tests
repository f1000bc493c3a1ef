import ./font_file
import ./samples
import ./shaping

test "the step to show is where a rule fires, loses or comes closest" {
  font = font_file.parse("""
    letters l: a=a b=b c=c
    join all: l + l
    replace one:    [a] -> x
    replace two:    [b] -> y
    remove  loses:  [x b]
    remove  close:  [x y a]
    remove  absent: [z]
    """)
  cluster = shaping.shape(font, "abc").clusters[0]
  steps = [0, 1, 2, 3, 4].map(rule_index => step_to_show(font.rules, rule_index, cluster))
  expect steps == [0, 1, 1, 2, none]
  expect [0, 1, 2, 3, 4].map(rule_index => outcome_of(cluster, rule_index))
    == [:fires([0]), :fires([1]), :loses(1), :never_matches, :never_matches]
}

test "the outcome may name a step after a rule's last chance, but that isn't the one to show" {
  font = font_file.parse(samples.three_features)
  cluster = shaping.shape(font, "a").clusters[0]
  expect outcome_of(cluster, 0) == :out_of_play(2) and step_to_show(font.rules, 0, cluster) == 0
}
