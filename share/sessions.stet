// How long a sign-in lasts. People use their employer's computers, and walk away from them.

pub const idle_timeout = 30m
pub const lifetime = 12h
