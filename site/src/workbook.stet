// The page's state: the sheet that's open, and the ways to change it.
import ./rules/analysis { analyze }
import ./rules/examples { Example }
import ./rules/sheet { Sheet }

pub var current = Example.reversal.sheet()
pub live outcome = analyze(@current)

pub fn open(next: Sheet) { @current = next }
