// What every command hands to main.

// The text to print, and a message for each geometry that was refused but didn't end the run.
pub data Output { text: Text, refusals: List<Text> = [] }
