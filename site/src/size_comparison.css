details { padding-bottom: 0; border: 0 }
