// Why a request was rejected. The client gets "ERR" and the case's name.
pub type Rejection =
  | unknown  // It isn't a command that this caller has, or has the wrong number of arguments.
  | denied   // The token is wrong, or has been replaced.
  | bad      // An argument is malformed or out of range.
  | missing  // There's no such lesson, pupil or group.
  | exists   // A different lesson already has that name.
  | order    // An earlier piece has to come first, or this one hasn't been confirmed.
  | damaged  // The bytes don't match their hash.
  | far      // An hour is more than 14 days ahead.
  | busy     // The device is past one of its limits, or a piece can't be sent again just now.
  | full     // There would be too many pupils, towns, lessons, groups or assigned lessons.
