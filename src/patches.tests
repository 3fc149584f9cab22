expect write("a.py", "same\n", "same\n").is_empty()

test "a patch names its file as git does" {
  expect label("a", "./lessons//ᎠᎹ.py") == "a/lessons/ᎠᎹ.py".bytes
  expect label("a", "/home/one.py") == "a/home/one.py".bytes
  expect label("b", "lesson one.py") == "b/lesson one.py\t".bytes
  expect label("a", "x\n+++ \"y.py") == `"a/x\012+++ \042y.py"`.bytes
}
