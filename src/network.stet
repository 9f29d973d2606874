// The words that every module uses for the network.

// The percentage of probes that got through.
pub type Quality = u8 where 1 <= it <= 100

// A radio link between the nodes with these two numbers. It works in both directions.
pub data Link { a: u16, b: u16, quality: Quality } where a != b
