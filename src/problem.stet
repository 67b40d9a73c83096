// Something that staff have to put right, in words that they can act on.
pub data Problem { message: Text }
