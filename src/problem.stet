// Something that stops a command, in words for the photographer.
pub data Problem { message: Text }
