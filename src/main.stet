// The command that will drive the simulated field.
fn main() {}
