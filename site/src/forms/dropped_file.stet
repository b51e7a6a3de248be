// Each place that takes a dropped file takes just one.
import ../rules/mistake { Mistake }

pub fn only_file(files: List<File>) -> File? fails Mistake {
  if files.size > 1 { fail Mistake { text: "Drop one file at a time." } }
  files.first()
}
