// The voyage that's under way, and all that the person can do to it.
import ./rules/terrain
import ./rules/voyage { Voyage }

pub var voyage = Voyage(terrain.generate(1))
