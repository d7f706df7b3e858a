p { margin: 0 }
textarea { width: 100%; height: 9rem; font-size: 0.85rem; word-break: break-all; resize: none; user-select: all }
