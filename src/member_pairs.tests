import ./helpers { course_of }
import ./owners

fn pairs_in(quiz: Str) -> Text {
  course = course_of(quiz)
  all_owners = owners.find(course)
  find(course, Table.standard(), all_owners)
    .map(
      pair => [pair.first, pair.second]
        .map(id => all_owners[pair.owner].members[id].spelling)
        .join("~")
    )
    .join(" ")
}

test "two members of one class are paired once, in the order of the text" {
  expect pairs_in("class C:\n  def f(s): s.Ꭺ = s.A = s.Ꭺ = s.A = 1") == "Ꭺ~A"
  expect pairs_in("class C(D):\n  def f(s): s.Ꭺ = 1\n  A = 1") == "Ꭺ~A"
  expect pairs_in("class C:\n  R = 1\n  def f(s): s.Ꭱ = s.Ꮢ = 1") == "R~Ꭱ R~Ꮢ Ꭱ~Ꮢ"
}

test "a pair that's found among the file's definitions isn't found again" {
  expect pairs_in("class C:\n  def f(s): s.A = s.Ꭺ = 1\n  A = Ꭺ = 1") == ""
  expect pairs_in("import quiz\ndef f(A, Ꭺ): pass\nA = Ꭺ = f(A=quiz.A)") == ""
}

test "members aren't paired across classes, for a slip, or after two underscores" {
  expect pairs_in("class C:\n  def f(s): s.A = 1\nclass D:\n  def f(s): s.Ꭺ = 1") == ""
  expect pairs_in("class C:\n  def f(s, t): s.CAT = s.HAT = t.ᏟAT = s.__A = s.__Ꭺ = 1") == ""
}
