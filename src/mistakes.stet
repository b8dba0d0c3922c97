// A command, or a line of a script, that can't be carried out. It ends the program.
pub data Mistake { message: Text }
