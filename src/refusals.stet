// A file or folder that can't be measured as it is, and why not.
pub data Refused { path: Text, reason: Text }
