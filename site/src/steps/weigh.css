.segmented { margin-inline-start: auto; }
