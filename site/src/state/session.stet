// The grotto that's on the screen.
import ../rules/grotto { Cave, Grotto }
import ../rules/water { Strike }

pub var current = Grotto(Cave {})

// The water changes on every tick. Views that read only these aren't drawn again for that.
pub live layout = @current.cave.layout
pub live floor = @current.cave.floor

pub fn tick() -> List<Strike> { @current.tick() }
