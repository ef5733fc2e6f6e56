// The ways that a script or its data can be wrong.

// `file` is a position in the list of files that the run was given.
pub data SourceLine { file: Size, number: Int }

// A failure from code that doesn't know which line it's working for. Its caller adds that.
pub data Mistake { message: Text }

pub data Problem { at: SourceLine, message: Text }

pub fn Mistake.on(self, at: SourceLine) -> Problem { Problem { at, message: @message } }
