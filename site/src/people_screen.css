#withdrawn { overflow-wrap: anywhere }
