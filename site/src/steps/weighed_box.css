.weighed { width: auto; margin: 0; padding-block: 0.5rem; }
