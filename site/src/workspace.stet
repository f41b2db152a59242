// The screens that are under review, and which of them is open.
import ./rules/review { Review }
import ./samples/samples

pub var screens = samples.all()
pub var open_index: Size = 0

pub live open_review: Review? = @screens.get(@open_index)

pub fn open(index: Size) { @open_index = index }
