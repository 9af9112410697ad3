// Why a request wasn't carried out. The client is sent the case's name, and the connection stays
// open.
pub type Refusal =
  | bad_arguments
  | bad_clip
  | no_such_track
  | no_such_source
  | source_exists
  | source_in_use
  | outside_source
  | clips_overlap
  | fades_too_long
  | too_many_calls
  | full
