
4014674803 4902 6 3 4484
