// The rows that the server saves for each night.
import ../share/rooms { Posting }

pub data Offer { posting: Posting, posted_at: Moment }
