//! A site team's caller of the library.
