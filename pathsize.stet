// Finds the largest packet that a path will carry, even where oversized packets vanish silently and
// others are lost by chance. It does no input or output, and reads no clock.

pub module

import ./core/budget
import ./core/finder
import ./core/receiver
import ./core/sender
import ./core/sizes
import ./core/table

pub type PacketSize = sizes.PacketSize
pub type SizeRange = sizes.SizeRange

// The two ends of a stream, which is sent in packets as large as its path allows.
pub type Sender = sender.Sender
pub type Options = sender.Options
pub type Receiver = receiver.Receiver

// The search of one path, for a protocol that has its own packets and its own queue.
pub type Finder = finder.Finder
pub type Probe = finder.Probe
pub type Status = finder.Status
pub type Timing = finder.Timing

// The searches of many destinations, each named by a key of the caller's.
pub type Table<K: Key + Copy + Owned> = table.Table<K>
pub type TableOptions = table.TableOptions
pub type Budget = budget.Budget
pub type Usage<K> = table.Usage<K>
pub type Outcome = table.Outcome
