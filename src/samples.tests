// The files in outlines/, for tests.
pub const cat: [u8] = embed "../outlines/cat.txt"
pub const doughnut: [u8] = embed "../outlines/doughnut.txt"
pub const fish: [u8] = embed "../outlines/fish.txt"
pub const fish_with_eye: [u8] = embed "../outlines/fish-with-eye.txt"
pub const rocket: [u8] = embed "../outlines/rocket.txt"
