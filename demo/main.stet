// A questionnaire for ticket prices that has been edited by hand a few times too often.

import decisions { Tree, ask, leaf, simplify }

fn questionnaire() -> Tree<Text> {
  child = ask(
    "age",
    :at_least(:whole(65)),
    missing: :no,
    yes: leaf("reduced"),
    no: leaf("free"),
    label: "Q3",
  )

  young = ask("age", :below(:whole(6)), missing: :no, yes: leaf("free"), no: child, label: "Q2")
  apprentice = job_question("Q6", "apprentice", otherwise: leaf("full"))
  student = job_question("Q5", "student", otherwise: apprentice)
  older =
    ask("age", :above(:whole(64)), missing: :no, yes: leaf("reduced"), no: student, label: "Q4")
  ask("age", :below(:whole(12)), missing: :no, yes: young, no: older, label: "Q1")
}

fn job_question(label: Str, job: Str, otherwise: Tree<Text>) -> Tree<Text> {
  ask("job", :one_of([job]), missing: :no, yes: leaf("reduced"), no: otherwise, label)
}

fn main() {
  tree = questionnaire()
  result = simplify(tree)
  Console.print("Before:\n{tree}\n\nAfter:\n{result.tree}\n\nRemoved:")
  for removal in result.removals { Console.print("{removal}") }

  Console.print("\nExamples:")
  for example in result.examples { Console.print("{example.input} -> {example.outcome}") }
}
