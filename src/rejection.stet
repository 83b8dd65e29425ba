// Why a request was rejected. The client gets "ERR" and the case's name.
pub type Rejection =
  | unknown     // There's no such command.
  | args        // The command has the wrong number of arguments.
  | bad         // An argument is malformed or out of range.
  | denied      // The client hasn't signed in, or its role may not do that.
  | exists      // That name or number is in use.
  | full        // The line or the plan has as many of those as it can hold.
  | missing     // There's no such operator, machine, bundle or suggestion.
  | away        // The operator hasn't clocked in.
  | busy        // The operator is in the middle of something that has to end first.
  | untrained   // The operator isn't trained for the machine's station.
  | broken      // The machine is broken.
  | occupied    // Someone is using the machine.
  | unseated    // The operator has no machine.
  | unready     // The bundle isn't waiting at the operator's station, or only half of it is.
  | unheld      // The operator isn't sewing that bundle.
  | unmatched   // The bodies' ticket and the sleeves' ticket aren't from the same bundle.
  | miscount    // The operator doesn't have that many of those pieces.
  | closed      // The bundle has left the line.
  | downstream  // Rework can only go to a station that the pieces have been through.
  | reworking   // The pieces are already being reworked.
  | taken       // The suggestion has been taken already.
  | outdated    // The suggestion no longer stands.
