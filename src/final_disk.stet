// How a run or a script ends: every node's disk is checked, and then one stands for all.
import ./entries { WriteId }
import ./nodes { Node }
import ./referee { Referee }

pub data FinalDisk { bytes: List<u8>, last_writes: List<WriteId?> }  // The writes are by block.

// Fails unless every node has the disk that the referee expects.
pub fn check(nodes: [Node], referee: Referee) -> FinalDisk {
  claim if succeeds {
    result.bytes == referee.expected_disk()
      and every node in nodes { node.replica.bytes() == result.bytes }
  }

  disks = nodes.map(node => node.replica.bytes())
  referee.check_disks(disks)
  FinalDisk {
    bytes: disks[0],
    last_writes: List.filled_by(
      nodes[0].replica.disk.size,
      block => referee.last_write_to(0, block),
    ),
  }
}
