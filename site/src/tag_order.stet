// Trees are listed as a person would sort their tags, so that 9 comes before 10.
import locale
import ../../share/lines { Line }

pub fn in_tag_order(take lines: List<Line>) -> List<Line> {
  locale.sort_by(edit lines, line => line.tag)
  lines
}
