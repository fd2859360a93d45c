// For tests that don't care who ordered a transfer.
pub fn anyone() -> CallerId { CallerId { number: 1 } }
