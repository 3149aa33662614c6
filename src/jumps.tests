import ./findings
import ./helpers { refusal_from, refused }

fn refusal_of(picture: Str) -> Refusal? {
  refusal_from(() => { _ = findings.examine(drawing.read(picture)) })
}

test "a chart that can stop still needs a last step" {
  expect refusal_of("1\n|\n> END") == refused(3, 1, :no_last_step)
}
