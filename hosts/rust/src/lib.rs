//! A small dispatch service that calls the library, for a simulated fleet.
pub mod region;
pub mod service;
