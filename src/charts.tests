// The motif charts that several tests use.

pub const lattice: Str = embed "../examples/lattice.motif"
pub const vine: Str = embed "../examples/vine.motif"

// These fill a region with straight lines: across, down, falling to the right and rising.
pub const rows = ".-.\n\n. .\n"
pub const stripes = ". .\n|\n. .\n"
pub const slope = ". .\n \\\n. .\n"
pub const rise = ". .\n /\n. .\n"

// In a region that's two squares tall, this is one line along the middle.
pub const line = ". .\n\n.-.\n\n. .\n"

// These bands don't touch each other.
pub const zigzags = ". . .\n \\ /\n. . .\n\n. . .\n"

// In a region that's one square tall, this is one zigzag.
pub const roof = ". . .\n / \\\n. . .\n"

// The parts of these two are woven together.
pub const crosses = ". .\n X\n. .\n"
pub const trellis = ". . .\n X\n. . .\n   X\n. . .\n"

// This has every stitch that there's room for.
pub const densest = ".-.\n|X|\n.-.\n"

// This small part is clear of the edges of its four squares by four.
pub const plus = ". . . . .\n\n. . . . .\n    |\n. .-.-. .\n    |\n. . . . .\n\n. . . . .\n"

// This is a line of four stitches, with a side branch of one at its middle.
pub const spur = ". . . . .\n    |\n.-.-.-.-.\n\n. . . . .\n"

// These lines have one stitch, two and three.
pub const three_lines = ".-. .-.-.\n\n.-.-.-. .\n\n. . . . .\n"
