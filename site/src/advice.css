/* An amount that's parted from its side could be cut off the other one. */
.phrase { white-space: nowrap; }
