// Remembers the messages that were kept, so that a copy of one can be told from anything else.
import json
import sha256 { sha256 }
import ./event_log { Message }

// It takes the same room however long a message's IDs are, and however many orders it lists.
data Fingerprint { sequence: Int, digest: [u8; 32] }

// The JSON has the message's values and not their spelling, with a snapshot's orders in order.
fn fingerprint(message: Message) -> Fingerprint {
  Fingerprint { sequence: message.sequence, digest: sha256(json.encode(message)) }
}

pub type Originals { fingerprints: List<Fingerprint> }

pub fn Originals.new() -> Originals { Originals { fingerprints: [] } }

// The message's number has to be above all the others.
pub fn Originals.add(edit self, message: Message) { @fingerprints.push(fingerprint(message)) }

pub fn Originals.has(self, message: Message) -> Bool {
  index = @fingerprints.partition_point(kept => kept.sequence < message.sequence)
  @fingerprints.get(index) == fingerprint(message)
}
