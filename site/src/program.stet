// What has been chosen for listening.
import ./examples { Example }
import ./track { Track, range_of }

pub var choice = Example.town

live series = (@choice.source().read() catch _ { panic("every example can be read") }).series

pub live tracks: List<Track> = [Track(@series, @series.timeline.span(), 10)]
pub live range = range_of(@tracks)

pub fn choose(example: Example) { @choice = example }
