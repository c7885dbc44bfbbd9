// Blends a character's walking, running and one-off gestures, with the footfalls kept in step.

pub module
