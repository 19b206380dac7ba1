// Why a request was turned down. It changed nothing, and the client gets "ERR" and the case's name.
pub type Rejection =
  | unknown       // There's no such command.
  | bad           // An argument is missing, malformed or out of range.
  | id_reused     // The id belongs to a different transaction or reservation.
  | forgotten     // The replica has said that it's finished with this id.
  | too_new       // The position is past the latest commit.
  | too_old       // The position is before the retained history.
  | not_joined    // The replica has to be a member to do that.
  | not_reserved  // The id has no reservation that lasts.
  | full          // There's no room in memory or on disk, or the wait for a turn was too long.
