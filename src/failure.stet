// Why a command stopped.
pub type Failure =
  | local(LogLine)                     // a setting, a file or the command itself is at fault
  | unreadable(LogLine)                // a site couldn't be read, or what it said can't be used
  | both_down(at_a: Text, at_b: Text)  // with each site's reason
