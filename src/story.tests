// Each NAME.txt in scenarios/ has its story in NAME.out.
const samples = embed "../scenarios/"

fn sample(name: Str) -> Text {
  (_, bytes) = samples.first_where(((file, _)) => file == name) else panic("there's no {name}")
  bytes.utf8_lossy()
}

fn told(text: Str) -> Text {
  script = scenario.parse(text)
  tell(script, simulation.simulate(script, 1))
}

test "the sample scenarios" {
  name = each("studio", "rivals", "takeover", "split")
  expect told(sample("{name}.txt")) == sample("{name}.out")
}

test "the ending says who is still deciding" {
  expect told("players Ann Bo Cy\ncut Bo - Cy\nrun 1s")
    .ends_with("Ann, Bo and Cy: in session 1, with broken links and no decision yet.\n")
}

test "the ending says who hasn't heard the news" {
  expect told("players Ann Bo Cy\ncut * > Ann\nrun 5s")
    .contains("Ann: stuck in session 1, hearing from no majority, and unaware of being removed.\n")
}

test "the ending says who has stayed without knowing it" {
  expect told(sample("takeover.txt").replace("run 15s", "run 11s"))
    .contains("Ann: stuck in session 1, hearing from no majority, and unaware of session 2.\n")
}
