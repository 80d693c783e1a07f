.panel { --gap: 14px; padding-top: 14px; }
