// One parcel, and how far it has got.
import /share/ids { Span }

pub type Progress = waiting | stored

pub data Parcel { span: Span, progress: Progress = :waiting }
