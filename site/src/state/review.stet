// What the page has found in the year that's shown.
import ../rules/warnings { Warning, warnings_in }
import ./calendar
import ./drag

// These follow a drag, so a conflict shows before the pointer is let go.
pub live warnings = warnings_in(calendar.season, drag.preview.patches)

// A conflict counts for both of its patches.
pub fn warnings_about(id: Int) -> List<Warning> {
  @warnings.filter(it => it.patch.id == id or (it.trouble is :conflict(other) and other.id == id))
}
