
3382419698 8573 13 2 4527
