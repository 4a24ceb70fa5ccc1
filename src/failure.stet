// Why a command stopped. Each case holds the message for the user.
pub type Failure =
  | local(LogLine)       // a setting, a file or the command itself is at fault
  | unreadable(LogLine)  // a site couldn't be read, or what it said can't be used
