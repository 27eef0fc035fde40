// Sends rough seismic traces over a thin link at once, and their missing detail on request.
//
// A Station records windows on the hillside, and a Post draws them for the observers. Neither
// touches a radio or a clock: the caller carries their packets, and says how much room the link
// has. README.md has an example.

pub module

// Every index and sum has to be proved, and every loop to end.
must only panic explicitly
must terminate

import ./codec/stream
import ./link/packet
import ./link/post
import ./link/station
import ./marking
import ./store/pages
import ./store/store
import ./window_id

pub type WindowId = window_id.WindowId
pub type Marking = marking.Marking

pub type Station = station.Station
pub type Receipt = station.Receipt

pub type Post = post.Post
pub type News = post.News
pub type Hole = packet.Hole
pub type Trace = stream.Trace

// The ranges of a store's size, a rough version's size and the post's room for a packet, in bytes.
pub type Capacity = pages.Capacity
pub type RoughSize = station.RoughSize
pub type Room = post.Room

// The ranges of a station's limit on live rough versions, and of its recent count.
pub type LiveLimit = station.LiveLimit
pub type RecentCount = store.RecentCount

// The failures.
pub type Unrecorded = station.Unrecorded
pub type Rejected = packet.Rejected
pub type Corrupt = stream.Corrupt

// The most samples that a window can have.
pub const max_samples = stream.max_samples

// Given this much room, a station that has anything to send returns a packet.
pub const min_room = packet.min_room
