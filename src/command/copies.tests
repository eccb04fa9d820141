// A timber that's given twice, under one name or two.
import ../examples
import ../main { refused, run_command }
import ./lab { lab_files, write_files }

with Fs, Disk = lab_files()

test "the barn is refused if its brace is named twice" {
  _ = write_files(examples.barn())
  expect run_command(["tie.txt", "brace.txt", "post.txt", "brace.txt", "oak.txt"])
    == refused("brace.txt: this timber is named twice")
}

test "a joist that's too weak alone is refused along with a copy, however that's written" {
  files = examples.weak_joist()
  alone = run_command(write_files(files))
  expect alone.stdout.starts_with("Undated: the evidence is weak.") and alone.stderr.is_empty()
  Fs.files["copy.txt"] = "# the joist again\n{files[0].1.replace("\n", "0\n")}".into_bytes()
  expect run_command(["joist.txt", "copy.txt", "oak.txt"])
    == refused("copy.txt and joist.txt: their widths are the same")
}

test "widths are compared as numbers, and one file under two names is its own copy" {
  _ = write_files([("a", "1.5\n0\n2\n"), ("b", "# b\r\n+15e-1\r\n-0.0 # absent\r\n02.")])
  (other, pair) = each(("b", "a and b"), ("./a", "./a and a"))
  expect run_command(["a", other, "reference"]) == refused("{pair}: their widths are the same")
}

test "a copy that's trimmed, rescaled, reordered or changed at all is another timber" {
  other = each("1\n2", "2\n3", "10\n20\n30", "3\n2\n1", "1\n2.0000000001\n3")
  names = write_files([("a", "1\n2\n3"), ("b", other)])
  ran = run_command(names + ["reference"])
  expect ran.exit_code == 1 and ran.stderr.is_empty()
}

test "of several pairs of copies, the first in byte order is named" {
  // Each digit is one timber's only ring, for the names B, a, c and d.
  (rings, pair) = each(
    ("1221", "B and d"),
    ("1212", "B and c"),
    ("2211", "B and a"),
    ("1222", "a and c"),
    ("1233", "c and d"),
  )
  for at, name in ["B", "a", "c", "d"] { Fs.files[name] = [rings[at]] }
  expect run_command(["d", "a", "c", "B", "reference"])
    == refused("{pair}: their widths are the same")
}

test "the first name that has a copy is named, though another pair is complete sooner" {
  names = write_files([
    ("d.txt", "1.50\n2.0\n"),
    ("c.txt", "3\n4\n"),
    ("b.txt", "3\n4\n"),
    ("a.txt", "1.5\n2\n"),
    ("oak.txt", "1400 1.2\n"),
  ])
  expect run_command(names) == refused("a.txt and d.txt: their widths are the same")
}

test "copies are judged only once every file has been read without fault" {
  Fs.files["copy"] = Fs.files["beam"]
  Fs.files["padded"] = copy "1200 1\n1201 0\n".bytes
  (others, message) = each<(List<Text>, Text)>(
    (["lost", "reference"], `"lost": no such file or folder`),
    (["lost"], `"lost": no such file or folder`),
    (["padded"], "padded: line 2: the last width can't be 0. Remove the padding"),
  )
  expect run_command(["beam", "copy"] + others) == refused(message)
}

test "a year that a reference skips is named before its padding, and before copies" {
  names = write_files([("a.txt", "1\n2\n"), ("b.txt", "1\n2\n"), ("oak.txt", "1399 0\n1401 1.2\n")])
  expect run_command(names) == refused("oak.txt: line 2: expected the year 1400, but found 1401")
}
