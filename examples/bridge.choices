Pay the toll.
