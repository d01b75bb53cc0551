import ./helpers { at, run }

test "a train is taken to have left early only if that's nearer than its being late" {
  runs = [run("7:42", "8:12"), run("7:46", "8:16")]
  guessed = ["7:44", "7:45"].map(left => likely_run(runs, at("7:30"), at(left)))
  expect guessed == [some(runs[0]), some(runs[1])]
}
