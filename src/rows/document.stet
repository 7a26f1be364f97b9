// The files that are kept with a hearing.
import server/backend_uploads { SavedFile }

pub data Document { id: Text, saved: SavedFile, sender_id: Text, sent_at: Moment }

// The oldest comes first.
pub type Folder = List<Document>
