// The command. It has nothing to drive until the nodes and the network exist.
fn main() {}
