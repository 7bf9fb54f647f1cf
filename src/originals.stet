// Remembers the messages that were kept, so that a copy of one can be told from anything else.
import json
import sha256 { sha256 }
import ./event_log { Message }

// It takes the same room however long a message's IDs are, and however many orders it lists.
pub data Fingerprint { sequence: Int, digest: [u8; 32] }

// The JSON has the message's values and not their spelling, with a snapshot's orders in order.
pub fn fingerprint(message: Message) -> Fingerprint {
  claim result.sequence == message.sequence

  Fingerprint { sequence: message.sequence, digest: sha256(json.encode(message)) }
}

pub type Originals { pub readonly fingerprints: List<Fingerprint> }
  claim every i in 0..@fingerprints.size {
    every j in 0..i { @fingerprints[j].sequence < @fingerprints[i].sequence }
  }

pub fn Originals.new() -> Originals { Originals { fingerprints: [] } }

pub fn Originals.add(edit self, added: Fingerprint) {
  proved require every kept in @fingerprints { kept.sequence < added.sequence }
  claim @fingerprints == old @fingerprints + [added]

  @fingerprints.push(added)
}

pub fn Originals.has(self, wanted: Fingerprint) -> Bool {
  claim result == @fingerprints.has(wanted)

  index = @fingerprints.partition_point(kept => kept.sequence < wanted.sequence)
  @fingerprints.get(index) == wanted
}
