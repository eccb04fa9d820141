// The files that the command's tests run it on.
import system { FakeDisk }
import ../examples { File }
import ../made_up { reference_first_year, reference_widths, timber_widths }
import ../series { Width }

pub fn timber_file(widths: [Width]) -> List<u8> {
  widths.map(width => "{width}\n").join("").into_bytes()
}

// A copy in another unit counts as another timber, but has just the same indices and scores.
pub fn doubled_file(widths: [Width]) -> List<u8> {
  timber_file(widths.map(width => Width(2.0 * width)))
}

// Each test starts with these.
pub fn lab_files() -> FakeDisk {
  var reference = ""
  for at, width in reference_widths(1) { reference.add("{reference_first_year + at} {width}\n") }

  var disk = FakeDisk.new()
  disk.files["reference"] = reference.into_bytes()
  disk.files["beam"] = timber_file(timber_widths(1, 1450, 100))
  disk.files["twin"] = doubled_file(timber_widths(1, 1450, 100))
  disk.files["stranger"] = timber_file(timber_widths(2, 1450, 100))
  disk.files["peg"] = timber_file(timber_widths(1, 1450, 1))
  miscounted = timber_widths(1, 1450, 200)
  disk.files["miscounted"] = timber_file(miscounted[..160] + miscounted[161..])
  disk.files["sheet"] = copy "1.5\n#N/A\n0.8\n".bytes
  disk.files["latin1"] = [0x31, 0x20, 0x23, 0xb5]
  disk
}

with Fs, Disk = lab_files()

// Writes an example's files, and returns their names.
pub fn write_files(files: [File]) -> List<Text> {
  for (name, contents) in files { Fs.files[name] = copy contents.bytes }
  files.map(((name, _)) => name)
}

const sample_beam_text: Str = embed "../../samples/beam.txt"
const sample_reference_text: Str = embed "../../samples/reference.txt"
pub const sample_beam = lines_of(sample_beam_text)
pub const sample_reference = lines_of(sample_reference_text)

fn lines_of(text: Str) -> List<Text> { text.lines().map(line => "{line}") }

// The sample reference has a heading, and then starts in 1370.
pub fn sample_reference_until(last_year: Int) -> List<Text> {
  sample_reference[..2 + last_year - 1370]
}

// Writes beam.txt and reference.txt with these lines, and returns their names.
pub fn write_samples(
  beam: [Text] = sample_beam,
  reference: [Text] = sample_reference,
) -> List<Text> {
  write_files([("beam.txt", "{beam.join("\n")}\n"), ("reference.txt", "{reference.join("\n")}\n")])
}
