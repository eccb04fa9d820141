// The files of the owner's examples: first single timbers, and then buildings. Each list is in the
// order of the command line. The report that an example has to get is in the test that runs it.

// A file's name, and its contents.
pub type File = (Text, Text)

fn timber(name: Str, widths: Str) -> File {
  (name, widths.words().map(width => "{width}\n").join(""))
}

fn oak(widths: Str, first_year: Int = 1340) -> File {
  var text = ""
  for at, width in widths.words().list() { text.add("{first_year + at} {width}\n") }
  ("oak.txt", text)
}

// A beam of 1500, which by chance fits 1199 nearly as well.
pub fn beam_with_chance_rival() -> List<File> {
  [
    timber(
      "beam.txt",
      """
        3.12 2.8 3.03 6.29 8.87 4.9 3.12 2.76 2.0 3.03 4.88 2.13 3.14 2.78 5.27 2.23 5.82 2.37 1.98
        2.93 3.43 3.7 3.19 2.94 1.49 3.01 3.61 2.43 3.31 4.0 1.93 2.48 1.23 2.72 1.66 2.77 2.02 2.92
        1.93 2.72 1.34 0.77 2.79 4.91 1.72 1.93 1.67 0.8 1.6 1.7 1.23 0.87 2.23 2.87 2.08 2.15 2.34
        1.11 0.9 2.16 3.91 2.4 2.18 0.92 2.89 2.83 1.5 1.79 1.2 1.92 1.59 2.93 1.58 2.34 1.88 1.31
        1.58 1.6 1.02 1.64
        """,
    ),
    oak(
      """
        1.145 0.656 0.794 0.702 1.001 1.566 0.989 0.943 1.12 0.991 1.134 1.094 0.756 0.884 0.91
        1.082 1.064 0.859 1.315 0.959 1.012 1.564 1.369 1.118 1.235 1.185 1.056 0.916 1.224 1.148
        0.842 0.854 1.074 1.01 0.893 0.75 0.796 0.757 1.195 0.903 1.153 1.554 0.698 0.649 1.213
        0.959 1.03 0.986 0.763 1.178 1.444 0.862 0.959 1.352 1.181 1.323 0.87 0.948 1.063 1.121 1.12
        0.974 1.135 1.133 1.782 1.247 1.561 1.542 1.195 1.455 1.745 1.614 1.098 0.615 0.877 0.747
        0.607 0.858 0.876 1.226 0.91 0.782 0.725 0.761 0.901 0.811 0.829 1.092 1.034 0.846 1.007
        0.771 0.897 1.177 1.185 1.144 1.188 1.105 0.656 0.694 0.816 0.89 1.036 1.646 1.168 0.815
        0.872 1.141 1.118 1.151 1.238 1.018 1.336 1.419 1.176 1.287 1.076 1.007 0.926 0.754 0.878
        0.999 1.154 1.32 1.029 0.986 0.897 1.105 0.8 1.129 1.185 1.256 1.259 1.336 1.635 1.325 1.163
        1.103 1.189 1.104 0.839 0.827 0.973 1.048 0.942 1.221 1.305 0.979 0.84 1.097 1.157 1.299
        0.815 0.977 0.934 0.964 1.275 1.105 1.091 1.183 0.616 0.666 1.064 1.767 0.957 0.804 0.815
        0.987 1.068 1.361 1.194 1.355 1.435 1.938 1.282 1.453 1.069 0.608 0.419 1.015 0.87 1.086
        1.131 0.719 0.807 1.092 0.761 1.193 1.194 0.674 0.681 1.064 0.9 1.025 0.78 0.916 1.34 0.935
        1.137 1.271 0.778 1.305 1.852 1.91 0.903 0.769 1.164 1.209 1.297 1.214 0.926 0.88 1.039
        1.077 1.619 1.303 0.776 1.083 0.967 0.977 1.161 0.93 0.99 0.972 0.995 1.034 0.921 1.009
        0.911 0.92 0.801 1.011 1.077 1.187 0.988 1.273 1.202 1.152 0.893 0.826 0.713 1.523 1.372
        1.069 1.139 0.978 0.956 1.089 1.136 1.401 1.087 0.96 1.067 0.855 1.617 1.167 0.799 1.242
        1.212 1.057 1.389 1.024 1.456 0.907 0.965 0.975 0.756 0.772 1.746 1.708 1.33 1.07 0.935
        1.031 1.154 1.133 0.982 1.073 1.021 1.26 1.098 1.101 1.298 1.153 1.008 0.973 0.976 1.116
        0.807 0.889 1.183 1.44 0.864 0.545 0.797 0.885 1.215 0.83 0.897 0.841 0.91 0.662 0.939 0.985
        1.136 1.287 0.83 1.22 1.409 0.911 1.111 0.844 1.506 1.095 0.812 0.961 1.59 1.195 0.763 0.882
        0.803 1.294 0.948 0.942 0.997 0.862 0.732 0.77 1.075 0.911 0.897 1.073 1.075 1.023 1.051
        1.32 0.732 0.55 0.709 0.946 1.191 0.724 0.694 0.873 1.151 1.21 0.823 1.15 0.731 1.153 0.739
        0.939 1.064 0.866 0.532 0.768 0.748 0.867 0.882 0.935 0.907 1.016 1.1 1.448 1.059 1.001
        0.777 0.755 0.663 1.123 1.062 1.04 0.742 0.783 0.767 0.748 1.225 1.162 1.127 0.737 0.85
        0.811 0.875 1.078 0.891 0.891 0.489 0.598 0.924 0.957 0.756 0.731 0.828 0.861 0.705 1.004
        0.988 0.966 1.237 1.286 1.312 1.17 1.022 1.471 1.231 0.889 0.914 1.736 0.955 1.184 1.187
        1.293 1.053 1.044 0.915 0.939 0.635 1.124 1.238 0.89 1.122 0.845 1.072 0.917 1.486 1.486
        1.229 0.962 0.857 1.116 0.793 1.083 0.743 0.853 0.903 1.439 1.28 1.421 0.812 0.898 0.757
        1.071 0.996 0.925 0.936 0.7 1.03 0.97 0.893 0.965 1.223 1.102 1.059 1.072 0.657 0.842 1.167
        0.997 0.673 0.716 1.095 0.894 0.801 1.186 1.526 0.982 0.87 0.798 0.605 0.891 1.009 0.67
        0.826 0.78 0.941 1.696 1.15 1.022 0.932 0.676 1.08 1.574 1.232 1.456 0.802 1.14 1.432 0.912
        0.75 0.887 1.148 1.184 2.067 1.131 1.065 1.208 0.905 0.98 1.169 0.911 0.69 0.638 0.724 0.653
        0.821 0.851 1.137 0.945 0.824 0.766 0.813 0.759 0.85 1.197 0.778 0.709 0.959 0.84 1.089 0.83
        1.022 0.995 0.999 0.847 1.395 0.868 1.29 1.134 0.981 0.824 1.094 0.808 1.18 1.125 0.662
        0.834 1.234 1.129 1.171 1.069 0.938 1.127 0.957 0.92 0.73 1.045 0.798 1.243 1.324 1.099
        0.714 0.648 1.078 1.409 1.18 0.974 0.72 0.87 0.921 0.833 0.861
        """,
      first_year: 1000,
    ),
  ]
}

// A pile of the year -12, which ends after its reference does.
pub fn ancient_pile() -> List<File> {
  [
    timber(
      "pile.txt",
      """
        6.35 4.09 2.28 2.49 2.86 3.87 3.98 4.41 2.69 3.41 3.0 2.48 2.98 3.86 2.6 2.58 3.19 4.01 2.57
        3.41 1.87 2.27 2.72 2.7 2.89 1.94 2.32 3.0 2.22 2.28 2.15 1.7 1.71 2.43 1.77 2.16 2.58 1.63
        1.84 2.79 2.45 1.81 2.13 2.04 1.86 2.72 2.61 1.71 2.31 2.26 2.17 1.97 1.18 2.42 2.14 2.3
        1.63 1.54 1.98 1.31 1.73 1.53 1.39 1.81 1.5 1.5 1.75 2.58 1.37 1.54 1.75 1.46 1.64 1.61 1.18
        """,
    ),
    oak(
      """
        1.339 1.052 0.826 0.663 0.851 0.754 0.953 1.294 1.235 0.958 1.236 1.061 0.972 1.005 0.911
        1.042 0.808 0.638 1.097 0.947 0.877 1.034 0.932 0.761 0.873 0.814 1.03 0.953 0.914 1.135
        0.781 0.658 1.022 1.353 1.12 0.873 1.199 1.215 1.269 0.756 0.842 0.805 0.74 1.024 1.203
        0.961 0.913 1.28 1.262 1.024 1.09 1.059 0.784 0.815 1.011 1.15 0.826 0.773 0.833 0.706 1.098
        1.188 1.335 0.718 0.715 1.335 0.871 0.623 0.901 1.381 1.278 0.867 1.03 1.127 1.083 1.098
        1.208 1.336 1.429 1.367 1.052 0.684 0.959 0.774 1.386 0.949 0.632 0.599 0.93 1.09 1.159
        1.109 0.874 1.099 0.926 0.702 1.058 1.188 0.864 0.881 1.195 1.299 0.868 1.139 0.653 0.826
        1.082 1.003 1.009 0.733 0.856 1.088 0.863 0.952 0.975 0.631 0.74 1.065 0.768 0.886 1.067
        0.796 0.858 1.165 1.233 0.868 1.127 1.155 1.05 1.356 1.298 1.136 1.241 1.227 1.35 1.078
        0.696 1.179 1.322 1.18 1.05 0.984 1.011 0.835 1.079 1.079 0.832 0.975 0.956 0.967 1.109
        """,
      first_year: -170,
    ),
  ]
}

// A plate of 1500 that lost one of its outer rings.
pub fn miscounted_plate() -> List<File> {
  [
    timber(
      "plate.txt",
      """
        5.53 3.74 3.87 5.82 2.52 2.93 4.86 3.74 3.43 4.31 3.5 3.33 3.3 4.19 3.71 2.73 2.23 2.12 3.02
        3.01 3.36 2.67 2.65 2.55 2.59 2.41 2.8 3.93 3.18 3.21 2.85 2.48 2.48 3.36 2.75 1.62 2.93
        2.13 2.0 1.22 1.99 2.63 2.07 2.39 2.26 3.1 3.24 2.6 1.71 1.35 1.8 1.69 2.68 1.87 2.14 1.56
        1.85 1.43 1.53 1.74 1.69 1.76 1.64 1.7 1.13 1.42 2.1 1.49 0.97 0.98 1.32 1.79 2.19 1.62 2.11
        1.53 1.79 1.53 0.97 1.35 2.25 1.62 1.87 1.32 1.14 1.24 1.16 1.59 1.79 1.52 0.99 1.24 1.42
        1.62 1.44 1.78 1.44 1.83 1.65 1.61 0.81 0.83 1.32 1.43 1.67 0.96 0.85 1.39 0.86 0.76 1.45
        1.74 1.3 1.07 1.4 1.32 1.45 1.55 1.06 0.92 1.22 1.22 0.84 1.68 1.35 1.42 1.13 0.81 1.22 0.99
        1.05 1.15 0.93 0.67 0.82 1.06 1.24 0.89 0.94
        """,
    ),
    oak(
      """
        0.947 0.882 0.78 0.77 0.871 0.773 0.835 1.441 1.027 1.131 0.912 0.784 1.504 1.059 1.445 0.97
        0.754 0.824 0.919 0.861 0.942 1.059 1.034 1.019 0.946 0.891 1.033 0.766 1.083 1.043 1.196
        0.974 0.913 1.061 1.343 0.875 0.824 1.172 1.059 1.035 1.223 1.135 1.086 1.298 1.157 1.156
        0.902 0.705 0.766 1.358 1.152 1.199 1.061 0.938 1.049 0.997 0.723 0.954 1.461 1.279 1.301
        1.06 1.05 1.083 1.349 1.362 0.737 1.08 1.018 0.999 0.749 1.029 1.09 0.962 1.082 1.283 1.44
        1.498 1.32 0.994 0.769 1.008 0.986 1.248 1.16 1.197 0.827 0.996 0.894 0.909 0.997 1.11 1.061
        0.922 0.949 0.855 0.878 1.337 0.952 0.706 0.603 0.822 1.212 1.326 1.378 1.374 0.904 1.169
        1.008 0.729 0.956 1.49 1.178 1.28 1.03 0.855 0.847 0.848 1.133 1.477 0.961 0.882 0.94 0.962
        1.137 1.223 1.343 1.06 1.333 1.321 1.14 0.732 0.66 0.785 1.022 1.413 1.301 0.775 0.752 1.16
        0.81 0.65 1.186 1.427 0.913 0.9 0.958 0.997 1.06 1.36 0.99 0.781 1.15 1.022 0.837 1.345
        1.136 1.304 1.002 0.671 0.906 0.84 0.976 1.042 0.935 0.585 0.725 1.141 1.028 0.735 0.874
        1.337 1.057 1.163 0.783 0.814 0.993 1.045 0.983 0.956 1.133 1.099 0.974 0.925 1.6 1.495
        0.747 1.049 1.131 1.255 1.005
        """,
      first_year: 1330,
    ),
  ]
}

// The last 40 rings have an r of just over 0.10. Both files have a 0 next to an end.
pub fn barely_fitting_beam() -> List<File> {
  [
    timber(
      "beam.txt",
      """
        4.01 0.0 3.59 2.99 3.09 2.3 1.77 4.71 4.08 3.84 2.32 3.02 2.77 2.82 3.02 2.99 2.18 2.07
        5.61 4.62 2.13 1.93 3.01 1.62 1.82 2.93 2.4 1.41 2.53 4.16 3.34 2.38 2.73 3.1 1.45 3.15
        2.2 2.23 2.07 1.64 2.94 2.17 4.07 2.12 2.45 2.56 2.15 1.14 1.51 1.67 2.25 2.09 2.65 2.41
        1.29 1.5 1.85 2.27 3.02 4.49 2.29 1.4 1.25 1.87 1.46 1.91 3.1 3.01 1.42 1.14 1.94 0.86
        1.41 2.49 1.93 2.42 0.93 1.1 1.61 1.41 1.43 2.16 1.0 1.23 2.54 1.14 1.24 1.32 2.35 2.28
        1.67 1.21 2.31 1.68 1.28 1.13 1.87 2.03 0.88 1.3 1.95 1.63 0.99 0.74 1.34 1.53 1.9 1.46
        1.21 1.36 1.48 0.96 0.82 0.99 1.13 0.61 0.94 1.06 1.04 1.11 1.18 1.32 0.95 0.92 1.67 1.0
        0.84 1.05 1.71 1.04 1.45 0.74 1.14 1.13 1.29 1.31 1.95 1.06 0.65 2.21 1.32 0.62 1.89 1.1
        1.26 1.17 1.25 1.15 0.89 0.68
        """,
    ),
    oak(
      """
        0.824 0.0 0.978 0.55 0.961 1.513 0.948 1.012 1.415 0.925 1.049 1.324 1.186 1.135 1.02
        0.993 1.017 1.052 1.163 1.471 1.131 0.708 0.779 0.868 0.642 0.856 1.049 0.887 1.028 1.005
        0.824 0.95 0.934 0.938 0.998 1.018 0.891 1.024 1.203 1.621 1.44 0.666 0.9 1.078 0.925
        0.989 1.103 1.118 0.783 1.001 1.16 0.993 0.877 1.038 1.071 0.794 1.068 0.979 1.078 0.984
        0.915 1.225 1.164 1.393 1.204 0.957 1.272 1.078 0.936 0.765 1.047 1.244 1.193 1.247 1.097
        1.018 1.161 1.482 1.365 1.795 2.246 1.519 0.831 0.85 0.897 0.995 1.005 1.55 1.58 0.966
        0.781 0.883 0.936 0.832 1.091 1.0 1.402 0.796 0.767 1.006 1.23 1.497 1.044 0.856 0.951
        1.409 0.879 0.799 1.174 1.195 1.547 1.61 0.913 1.399 1.215 1.122 1.016 1.088 0.999 0.983
        1.277 1.277 1.412 0.968 0.771 0.871 1.191 1.124 1.093 0.996 0.982 0.889 0.963 0.945 0.719
        0.828 0.772 0.844 0.999 0.934 0.741 1.167 0.855 0.922 1.131 1.25 1.18 0.877 0.731 0.872
        0.915 0.961 0.73 1.009 0.804 0.968 0.913 1.203 1.008 1.046 1.037 0.925 0.962 0.965 1.196
        1.446 1.043 0.997 0.898 1.428 1.224 0.852 0.96 0.766 0.927 1.372 0.837 0.666 0.911 1.035
        1.176 0.742 1.012 1.552 1.23 1.053 0.99 0.776 1.038 0.0 0.864
        """,
      first_year: 1330,
    ),
  ]
}

// A joist from 1500 that's too weak to date alone.
pub fn weak_joist() -> List<File> {
  [
    timber(
      "joist.txt",
      """
        2.68 2.35 5.45 2.31 3.46 1.54 3.45 1.98 5.7 1.76 9.89 3.59 1.48 2.16 2.09 3.44 3.25 7.4 3.45
        3.07 4.66 3.03 1.49 2.14 4.48 2.23 2.86 2.22 2.39 2.46 6.08 2.93 0.95 2.67 2.72 1.35 3.03
        3.68 2.32 1.91 3.83 4.22 1.77 2.47 3.16 2.15 2.37 0.76 3.45 3.08 2.31 1.61 1.06 1.81 2.73
        1.71 2.13 3.62 3.14 2.16 0.96 0.89 1.4 2.25 2.36 1.5 2.19 2.13 2.15 2.09 1.95 1.06 1.87 2.81
        1.97 1.75 1.65 1.81 1.8 2.15
        """,
    ),
    oak(
      """
        0.968 1.261 0.943 0.907 0.976 0.831 1.363 1.124 1.13 0.759 0.798 1.234 0.926 0.844 0.72
        0.884 1.193 0.917 0.901 0.989 1.291 0.741 0.848 0.839 0.589 0.955 0.967 0.992 1.035 1.353
        1.031 0.853 0.992 0.918 0.968 1.039 1.081 1.029 0.874 1.343 0.667 0.713 0.921 1.055 0.942
        1.264 1.501 1.007 1.039 0.993 1.032 0.973 1.152 1.319 0.85 1.011 0.963 0.981 1.183 0.904
        0.835 1.029 1.23 1.34 1.136 1.22 1.156 1.024 1.236 0.881 0.885 0.941 1.035 1.021 0.897 0.939
        0.926 0.911 1.189 1.05 0.727 0.791 0.868 1.07 0.94 1.059 1.028 0.872 0.992 1.216 1.184 1.098
        0.794 1.146 1.641 0.997 0.773 0.941 1.029 0.954 0.595 0.66 0.802 1.02 0.807 0.97 1.089 0.91
        0.93 1.01 1.087 1.041 0.966 1.154 0.836 1.109 1.229 0.835 0.67 0.763 0.622 0.759 1.142 0.945
        0.781 1.0 1.211 1.862 1.031 0.638 0.869 1.033 0.77 0.965 0.906 0.729 1.124 0.912 0.982 1.227
        1.029 1.133 0.879 0.715 0.789 0.881 1.108 0.789 0.805 0.905 1.072 1.088 0.837 0.714 1.114
        1.151 1.019 1.131 1.372 0.845 1.02 1.399 1.579 0.994 1.18 1.52 0.939 0.78 0.829 0.979 1.188
        1.355 1.092 0.834 0.686 0.788 0.655 0.907 1.237 1.354 0.728 0.862 0.831 0.927 1.06 1.385
        1.458 1.05 1.025 1.276 1.032 0.693 1.062 1.137 1.197 0.933 1.105 1.485 1.057 1.164 1.004
        0.928 1.153 1.03 0.963 1.258 1.149 1.341 1.082 0.94 1.007 0.938 0.948 0.941 0.884 1.087 0.73
        0.859 0.92 1.222 1.178 1.287 0.911 0.942 0.728 0.737 1.01 0.906 1.181 1.307 0.837 0.771
        1.022 0.823 1.037 0.86 0.784 0.858 0.753 1.304 0.868 0.898 0.82 0.743 0.926 0.851 1.073
        1.169 0.721 0.869 0.913 0.942 1.053 1.352 1.054 0.842 0.739 0.748 0.792 0.804
        """,
      first_year: 1300,
    ),
  ]
}

const barn_tie: Str = embed "../samples/barn/tie.txt"
const barn_post: Str = embed "../samples/barn/post.txt"
const barn_brace: Str = embed "../samples/barn/brace.txt"
const barn_oak: Str = embed "../samples/barn/oak.txt"

// Three timbers that are dated together. README.md shows these.
pub fn barn() -> List<File> {
  [("tie.txt", barn_tie), ("post.txt", barn_post), ("brace.txt", barn_brace), ("oak.txt", barn_oak)]
}

// A reused timber starts a group of its own, and a short member fits another year better.
pub fn with_reused_timber() -> List<File> {
  [
    timber(
      "reused.txt",
      """
        4.43 5.41 5.26 3.13 2.4 3.92 2.97 3.34 4.55 2.66 2.88 3.14 5.06 3.69 2.01 2.93 3.47 3.11
        3.41 2.82 3.45 2.49 2.82 2.04 3.1 4.51 3.88 1.87 4.08 3.13 3.18 3.39 2.72 4.49 2.41 2.88
        3.07 3.2 1.85 1.83 1.77 1.93 1.55 1.47 2.24 2.42 3.0 3.17 3.68 2.52 2.3 1.53 2.63 1.34 1.49
        1.35 1.86 2.76 1.59 2.15 2.37 2.04 1.23 1.78 1.41 2.43 2.03 2.31 2.7 2.42 1.17 1.09 0.93
        1.59 2.07 1.45 1.66 1.83 1.07 0.69 0.95 1.25 1.37 0.9 1.35 2.46 1.76 1.92 1.26 1.47 1.5 2.05
        1.77 0.78 0.83 0.85 0.95 1.08 1.56 1.2 1.07 1.53 1.79 1.24 1.13 1.13 1.14 1.47 0.92 1.37
        """,
    ),
    timber(
      "sill.txt",
      """
        3.47 4.72 4.86 4.38 2.95 3.75 5.56 2.03 4.31 3.95 4.92 3.58 1.94 2.46 3.89 4.37 2.37 2.39
        3.94 3.18 3.15 2.17 2.91 2.47 2.08 2.53 1.73 3.18 3.43 1.81 1.62 2.49 2.41 3.92 2.5 4.16
        2.37 1.56 2.44 1.68 2.3 2.66 2.25 1.84 2.77 2.89 1.92 2.55 2.76 3.54 0.89 2.05 1.83 1.72
        2.58 2.3 1.52 0.87 1.09 1.05 1.44 1.46 1.4 1.49 1.71 2.51 1.54 1.16 0.71 1.05 1.87 1.97 1.62
        0.82 1.15 1.44 1.6 1.93 1.83 1.58 1.3 1.47 1.72 0.89 0.89 0.76 2.2 0.81 0.81 1.21 1.65 2.01
        1.03 1.48 1.52 1.52 1.95 0.72 1.98 1.79
        """,
    ),
    timber(
      "joist.txt",
      """
        4.67 2.94 3.59 5.6 4.1 4.02 2.65 3.96 2.83 1.84 3.39 1.93 4.39 5.39 2.02 2.62 2.53 3.6 4.19
        4.59 2.64 2.64 2.25 2.81 2.75 4.24 3.26 2.77 2.42 3.52 4.3 2.52 2.59 3.16 3.77 1.63 1.52
        2.87 2.63 2.33 2.85 2.01 0.92 1.8 1.45 1.72 1.49 1.5 1.37 1.92 2.57 1.93 1.08 1.25 0.82 1.42
        2.56 1.99 0.9 1.32 1.74 1.13 2.92 1.44 2.69 1.55 1.37 2.74 1.08 0.93 1.1 2.89 1.26 1.03 1.43
        2.0 1.65 1.35 1.45 1.33 1.28 1.45 1.12 2.06 2.07
        """,
    ),
    timber(
      "stud.txt",
      """
        3.79 3.83 4.31 3.23 4.28 2.85 3.79 3.52 2.45 3.56 2.42 3.59 4.26 2.04 2.63 3.21 2.65 4.31
        2.8 3.41 3.18 1.57 2.05 3.14 2.55 3.39 3.53 2.55 4.67 3.5 2.43 2.25 3.42 2.37 1.51 1.73 2.85
        2.08 2.07 2.09 3.21 1.43 2.05 1.5 1.92 1.6 1.49 2.26 2.27 2.5 1.34 1.49 1.21 0.91 1.7 2.1
        1.91 0.84 1.75 1.59
        """,
    ),
    oak("""
      1.065 1.337 1.019 0.858 1.187 1.096 1.065 0.962 1.002 1.097 0.961 0.987 1.112 0.868 0.749
      1.018 0.611 0.542 0.786 1.079 1.281 1.141 0.956 0.982 1.242 1.669 1.018 0.695 0.877 1.016
      0.541 0.635 0.717 0.77 0.942 0.914 0.889 1.237 1.128 1.542 1.875 1.635 0.94 0.938 1.833
      1.374 1.082 1.699 0.993 1.068 1.423 1.485 1.134 1.027 0.857 1.161 1.065 0.929 0.896 0.821
      0.849 0.896 1.092 0.679 0.844 1.01 1.236 0.89 0.86 1.002 1.338 1.075 1.076 0.959 1.274 0.854
      1.059 0.95 0.873 1.194 1.05 0.635 1.229 1.278 1.35 1.312 1.533 0.98 0.885 1.216 0.929 1.183
      0.934 1.321 1.178 1.32 1.568 0.98 1.083 1.176 1.207 1.117 1.166 0.777 1.074 0.791 1.178
      0.849 0.713 0.89 0.704 0.877 0.806 1.014 0.923 0.917 1.144 0.873 1.11 0.755 0.785 1.058
      0.944 1.198 0.894 0.579 1.047 0.898 1.379 1.004 1.115 0.976 1.041 1.396 0.778 0.772 0.77
      1.323 0.692 0.692 0.704 1.45 1.238 0.987 1.46 1.28 0.874 0.799 0.658 1.049 1.506 1.1 0.805
      0.851 0.747 1.106 1.07 0.88 1.597 0.857 0.869 0.791 0.832 1.07 1.013 0.722 1.038 0.727 1.211
      1.657 1.322 0.938 0.893 1.06 1.611 1.03 1.642 1.37 1.048 0.805 0.998
      """),
  ]
}

// The mean is undated, so each member gets its own answer.
pub fn with_weak_mean() -> List<File> {
  [
    timber(
      "a.txt",
      """
        3.14 2.65 5.07 4.9 5.36 4.31 3.25 1.93 3.52 3.65 2.87 1.94 1.48 3.06 2.6 2.09 3.56 3.44 1.49
        3.78 2.57 2.16 6.99 1.66 2.17 4.11 2.57 1.92 1.98 2.18 3.26 2.78 3.21 3.04 2.09 2.15 4.31
        2.15 2.99 1.99 1.44 2.07 1.6 3.2 1.68 2.71 3.12 1.58 1.08 1.69 1.46 1.32 1.14 1.26 1.21 1.75
        2.19 2.19 1.92 1.81 2.26 2.09 1.48 1.58 0.89 1.5 1.78 1.09 1.28 1.37 1.04 1.31 2.01 2.19 2.5
        2.15 0.84 1.27 2.25 1.65 2.02 1.58 1.49 1.11 1.46 0.88 0.87 2.09 2.09 1.8
        """,
    ),
    timber(
      "b.txt",
      """
        3.83 4.7 3.98 4.83 4.79 2.88 3.8 4.31 4.96 2.96 3.18 3.54 2.14 2.12 2.83 2.25 2.74 2.3 2.7
        2.37 2.21 3.96 2.8 3.04 2.9 3.21 3.03 2.07 2.86 1.64 3.27 2.33 2.07 2.28 2.26 2.21 2.18 2.76
        3.92 2.69 3.47 1.44 1.68 3.21 2.44 3.13 2.95 2.94 1.78 2.31 1.28 1.5 2.19 3.3 2.69 1.7 1.52
        1.43 2.23 2.38 0.94 1.79 1.86 1.74 1.87 1.29 1.18 2.03 1.53 4.12
        """,
    ),
    oak("""
      0.819 0.883 0.871 1.195 1.799 1.343 0.583 1.204 1.052 1.0 0.715 0.886 1.031 1.099 0.824
      0.809 0.783 0.924 0.664 1.052 0.743 0.911 0.761 1.599 0.891 0.703 0.642 0.66 0.642 0.575
      0.711 1.073 1.378 0.899 1.007 0.883 1.287 0.777 0.708 0.898 1.34 0.98 0.872 1.044 0.969
      0.951 0.58 1.01 0.841 1.156 1.108 0.571 0.743 1.257 0.982 1.004 1.314 1.338 1.428 0.718
      0.726 0.67 0.813 0.484 0.962 1.177 0.687 0.964 1.212 1.008 0.889 0.901 0.906 1.617 1.262
      0.85 1.335 0.802 0.894 0.692 1.293 1.247 0.735 1.35 1.275 0.937 1.212 1.04 0.973 1.211 0.923
      0.968 1.08 0.934 1.012 1.073 1.12 1.295 0.765 0.527 0.717 0.557 0.886 0.911 1.119 0.738
      0.624 1.175 1.209 1.075 1.023 1.151 1.205 0.718 0.567 0.734 1.405 0.932 0.808 0.698 0.884
      1.072 0.556 0.993 1.362 1.296 1.152 0.767 0.727 1.077 1.177 1.412 1.853 1.87 0.962 0.985
      1.074 0.765 1.408 1.214 1.117 1.096 0.751 0.941 1.133 1.66 0.83 1.127 0.737 0.968 1.373
      0.952 0.882 0.819 0.859 1.442 0.895 0.792 1.056 1.55 1.291 1.158 1.146 0.789 1.055 1.095
      1.056 0.554 0.808 1.06 0.805 0.759 0.664 0.542 0.868 1.119 1.469 0.838 1.169 0.854 1.02
      """),
  ]
}

// Two of the members end after the reference does.
pub fn past_the_reference() -> List<File> {
  [
    timber(
      "north.txt",
      """
        2.33 3.97 1.54 2.54 3.22 4.6 2.51 2.91 3.91 2.57 4.25 2.6 3.66 5.46 3.23 4.83 2.17 2.98 2.67
        3.17 4.13 2.33 2.58 1.92 3.78 2.36 2.52 3.15 2.01 1.17 1.88 1.37 1.26 2.13 0.95 3.11 3.7
        1.49 1.56 2.78 1.91 1.01 1.91 1.6 1.75 2.86 1.82 1.79 1.94 3.6 1.4 2.48 1.8 2.29 1.8 1.05
        2.35 1.37 1.47 1.34 1.88 2.43 0.98 1.92 1.78 1.5 2.49 1.7 1.09 1.23 1.83 2.49 1.85 1.57 1.21
        1.41 0.94 1.5 1.36 1.83 2.05 1.82 0.97 2.16 1.22 1.38 1.35 1.59 1.04 1.36 1.2 1.84 2.57 1.91
        1.3 1.72 2.02 1.23 1.46 1.98 1.88 1.51 0.69 1.23 0.82
        """,
    ),
    timber(
      "south.txt",
      """
        3.5 4.06 3.99 3.73 3.69 3.15 3.84 2.73 4.53 3.9 3.49 4.62 2.37 1.97 4.06 2.94 3.79 1.83 3.27
        2.75 3.92 2.6 2.04 2.76 3.22 1.03 2.57 1.38 1.85 1.51 1.01 4.35 3.29 1.33 1.51 2.35 2.65
        1.66 1.9 1.83 1.46 2.31 2.77 2.3 2.28 2.59 2.13 1.71 2.0 2.38 1.06 1.21 1.73 2.36 1.63 2.32
        1.89 1.7 1.3 2.17 1.74 2.18 2.32 1.96 1.07 1.45 1.78 2.08 1.32 1.79 1.65 1.2 0.99 0.99 1.49
        1.49 1.58 2.63 0.9 1.68 1.2 1.54 1.6 0.99 0.82 1.54 1.27 2.07 1.66 2.2
        """,
    ),
    timber(
      "east.txt",
      """
        3.95 2.36 4.79 2.78 3.49 4.28 4.23 6.48 2.97 2.41 3.38 3.65 3.49 1.74 2.16 3.99 4.92 3.63
        3.26 4.67 2.11 1.43 2.12 1.66 2.11 2.26 1.28 3.31 4.6 1.42 2.46 3.59 2.64 1.9 1.94 2.13 1.96
        2.23 2.34 1.88 2.3 4.39 2.66 2.29 1.32 2.39 1.13 1.32 1.51 2.23 1.74 1.49 2.96 2.13 1.26
        2.23 1.66 1.62 3.25 1.52 1.18 1.13 1.95 2.05 1.37 1.81 2.11 1.4 1.21 1.67 1.4 1.69 1.37 2.29
        0.98 2.3 1.23 1.81 1.59 1.57 1.4 2.12 1.17 1.75 2.18
        """,
    ),
    oak("""
      0.985 0.896 1.549 1.047 1.32 0.831 0.793 0.971 0.905 0.869 0.804 0.635 1.975 1.002 0.795
      1.316 0.986 0.742 1.103 0.829 1.108 1.245 0.61 0.802 1.201 1.572 1.544 0.74 0.809 0.896
      1.406 1.016 0.818 1.045 1.194 0.839 1.262 1.363 1.085 1.297 1.403 1.123 1.046 0.977 0.889
      1.925 1.38 0.75 1.036 0.777 0.397 0.88 0.773 1.135 1.06 1.333 0.986 0.984 1.075 0.591 1.163
      1.342 1.039 1.2 1.159 0.857 1.375 1.256 1.424 1.005 0.927 1.039 1.546 0.949 1.022 0.917
      1.014 0.63 1.146 0.62 0.568 1.302 0.686 1.479 1.7 0.616 0.647 1.084 0.972 0.782 1.04 0.881
      0.761 1.277 0.859 0.991 1.177 1.19 0.784 1.329 1.263 1.221 0.702 0.842 1.027 1.24 0.649
      0.958 1.244 1.16 0.749 0.956 0.85 1.315 1.089 1.093 0.684 0.852 0.992 1.773 1.281 0.98 1.343
      0.871 0.719 0.816 1.231 1.022 1.862 1.212 0.932 0.894 1.407 1.165 1.085 1.249 1.137 0.981
      0.907 1.208 1.634
      """),
  ]
}

// A miscounted timber is kept out of the first group.
pub fn with_one_kept_out() -> List<File> {
  [
    timber(
      "plate.txt",
      """
        4.11 3.33 4.47 4.57 3.7 5.27 2.41 2.21 3.72 2.93 3.34 4.68 3.29 3.74 2.23 1.53 2.6 4.77 2.27
        2.28 3.69 2.71 2.99 2.32 3.41 4.18 4.96 1.95 2.01 2.04 2.61 1.96 2.92 1.86 1.68 2.76 4.34
        1.98 2.77 5.66 3.91 1.37 1.34 3.13 1.94 2.41 1.14 2.37 1.84 1.58 3.36 0.94 1.28 1.91 1.74
        1.19 1.24 1.69 1.78 1.04 1.32 2.47 1.8 1.75 1.88 1.64 0.92 1.9 1.64 1.19 1.61 1.57 1.76 1.85
        1.35 2.08 1.62 1.59 1.4 1.56 1.35 1.73 1.2 1.24 2.62 1.96 1.48 1.33 1.21 0.69 2.09 0.81 1.14
        1.24 1.51 1.05 0.91 1.75 1.45 1.1 0.99 1.0 1.67 1.25 1.65 1.49 1.06 0.91 1.05 2.15
        """,
    ),
    timber(
      "rafter.txt",
      """
        5.1 3.51 4.24 3.14 4.57 6.31 5.78 2.83 3.93 3.32 5.07 2.72 4.43 3.15 2.49 4.21 5.17 2.89
        3.18 6.2 4.75 1.76 2.95 3.74 2.64 2.78 1.92 4.16 2.35 2.6 3.52 1.42 1.51 2.27 1.97 1.93 1.26
        2.42 1.87 1.65 2.51 2.4 2.18 2.87 2.53 2.64 1.5 2.49 2.63 0.99 2.51 1.91 1.84 1.92 1.48 2.19
        2.2 1.44 1.81 1.64 1.92 2.13 1.62 1.36 3.17 1.96 1.73 2.3 1.24 1.1 2.28 0.88 1.23 1.46 1.59
        0.86 0.83 2.31 1.28 1.03 1.09 1.24 1.49 1.8 2.24 1.68 1.43 0.99 1.15 1.91
        """,
    ),
    timber(
      "collar.txt",
      """
        3.01 1.99 3.61 6.67 2.44 4.13 4.68 3.49 3.7 2.42 4.09 5.68 4.88 2.71 2.74 2.11 3.04 3.28
        3.88 2.06 2.5 3.52 4.74 2.74 2.58 5.25 4.34 1.83 2.05 3.65 3.12 3.59 1.25 3.59 2.11 2.39
        3.54 1.38 1.37 2.05 2.03 1.76 1.31 2.08 2.92 1.52 1.91 2.39 2.0 2.16 1.87 2.17 1.36 2.68
        1.97 1.11 1.95 2.22 1.85 1.51 1.29 1.73 2.58 1.61 1.99 1.97 2.02 1.48 1.13 1.12 2.43 1.85
        1.31 1.54 1.19 2.08 0.93 1.25 1.55 1.04 1.25 1.22 2.34 1.21 1.22 1.32 1.24 1.68 1.41 1.85
        1.6 1.11 1.05 1.11 1.76
        """,
    ),
    oak("""
      1.633 1.244 0.694 0.895 0.723 0.669 0.682 0.866 0.803 1.043 1.126 1.883 1.055 1.081 1.066
      0.657 0.666 0.761 1.072 1.554 1.457 1.438 1.204 0.877 0.815 1.307 1.417 0.852 0.615 1.144
      1.72 1.185 0.743 0.867 0.85 1.018 1.192 1.021 1.125 0.939 1.197 1.101 1.432 1.07 1.041 1.224
      1.157 1.305 1.296 0.612 0.708 1.112 1.045 1.505 0.86 1.102 1.231 0.612 0.847 1.291 0.736
      0.698 1.185 1.022 1.069 0.868 0.77 1.115 1.032 0.657 1.326 1.228 0.916 1.124 0.844 1.131
      1.362 1.461 1.068 0.734 0.822 1.407 0.829 1.189 0.786 0.873 1.48 1.602 1.234 1.241 1.305
      1.543 0.706 0.692 1.85 0.951 1.014 0.766 1.343 1.069 1.015 1.273 0.89 0.495 0.963 0.761
      1.105 0.906 1.254 0.962 0.963 1.068 1.325 1.096 1.158 1.135 0.98 0.854 0.908 0.938 0.747
      1.178 1.27 0.991 0.745 0.851 1.03 1.322 0.97 0.789 0.848 0.877 1.225 0.93 1.16 1.475 1.517
      0.824 1.439 1.042 0.847 1.511 0.824 0.796 0.937 0.859 0.9 0.617 1.378 1.085 0.899 0.632
      1.311 0.98 1.13 1.611 1.168 0.933 0.742 0.974 1.31 0.965 0.785 1.089 1.316 0.754 0.792 0.983
      0.938 1.084 1.134 1.565 1.707 0.708 1.107 1.008 0.995 0.919 0.859 0.771 1.641
      """),
  ]
}

// A timber joins the group, but its own match with the reference shows a miscount.
pub fn with_miscounted_member() -> List<File> {
  [
    timber(
      "door.txt",
      """
        4.6 5.64 5.84 2.61 4.12 4.48 3.0 2.44 3.39 4.44 3.81 3.19 2.4 1.18 2.8 3.57 2.52 2.94 3.0
        2.54 3.17 2.94 2.91 2.55 3.24 3.77 1.56 2.91 2.92 1.82 1.7 1.35 2.58 4.14 2.67 4.44 1.47
        1.91 1.37 1.38 2.22 2.47 1.21 1.64 1.23 1.64 2.26 2.64 3.17 1.36 1.56 1.74 2.74 1.32 2.25
        1.68 1.69 1.96 1.86 2.62 2.52 2.45 1.75 1.52 1.11 1.46 0.94 1.47 2.1 1.71 2.32 0.86 1.45
        2.11 1.35 1.54 0.74 2.01 0.86 1.08 0.97 1.91 0.92 1.82 0.94 1.01 1.26 1.48 1.2 1.02 1.48
        1.68 1.71 1.34 1.28 1.58 1.19 1.55 1.15 1.86 0.76 0.68 1.2 1.48 1.57 0.53 0.95 1.08 0.89
        2.07
        """,
    ),
    timber(
      "lintel.txt",
      """
        4.65 4.62 4.87 3.75 4.36 3.97 1.81 4.4 2.47 2.94 1.63 1.57 2.7 5.26 4.73 5.27 2.28 2.46 2.19
        2.08 3.94 2.68 1.93 1.6 1.53 3.21 2.66 3.04 2.66 2.0 1.9 2.13 3.1 1.39 2.13 3.3 1.96 1.82
        2.48 1.96 3.67 3.55 2.2 1.68 1.43 1.58 1.23 2.11 2.83 2.18 2.89 1.55 1.49 1.8 1.74 2.28 0.99
        2.63 1.87 1.61 1.67 1.43 1.26 2.23 1.12 1.0 1.49 1.95 1.73 1.12 1.26 2.3 1.41 2.36 1.63 2.35
        1.52 1.86 1.6 1.6 1.28 0.94 1.41 1.54 2.0 0.87 1.24 1.44 1.21 1.79
        """,
    ),
    timber(
      "purlin.txt",
      """
        4.38 4.0 4.09 3.09 5.3 4.62 3.29 2.18 1.42 3.17 3.82 2.74 3.01 3.33 3.52 2.21 3.05 4.73 4.61
        3.5 2.96 2.04 3.04 2.23 2.67 1.66 1.21 3.05 4.27 2.71 3.47 1.99 3.56 2.13 1.59 2.97 3.96
        2.02 1.01 1.49 1.93 1.78 2.43 2.82 1.53 0.79 1.98 2.51 1.26 1.94 1.71 2.18 1.44 1.31 2.65
        2.24 3.28 1.43 1.82 0.91 1.54 1.66 1.68 2.77 1.53 1.85 1.27 1.44 2.0 1.67 2.13 0.72 2.65
        1.24 1.01 1.61 1.51 1.15 1.94 1.16 1.11 1.67 1.39 1.05 1.53 1.48 1.6 1.42 1.12 2.36 1.44
        1.56 1.17 1.42
        """,
    ),
    oak("""
      0.768 0.948 0.92 0.824 0.729 0.85 0.77 0.853 0.876 0.816 1.255 1.029 0.914 0.577 0.708 1.048
      0.887 1.164 1.136 1.168 1.12 1.355 1.091 1.189 0.872 0.827 1.201 0.858 0.808 1.195 1.12
      1.102 1.133 0.981 1.419 1.211 1.349 1.175 0.866 0.915 0.914 1.73 1.117 1.027 0.717 1.074
      1.069 1.065 1.103 1.008 0.964 1.088 1.284 1.061 0.959 0.818 1.139 1.076 0.79 1.162 1.329
      1.003 0.937 0.742 0.575 0.875 0.748 1.046 1.067 0.969 0.957 1.017 1.306 0.999 1.194 1.131
      1.034 0.702 0.978 0.97 0.731 0.631 0.629 1.116 1.642 1.508 1.696 0.772 0.939 0.786 0.712
      1.03 1.245 0.871 0.709 0.665 0.846 1.212 1.607 1.371 0.805 0.748 0.95 1.168 0.675 0.869
      0.934 1.22 0.731 1.044 1.526 1.469 1.575 1.213 1.019 0.886 0.91 0.831 1.109 1.285 0.985
      1.354 0.843 0.801 1.26 1.101 1.196 0.616 1.083 0.97 0.772 1.148 1.071 0.681 1.221 0.891
      0.838 0.741 0.886 0.875 0.941 0.847 1.565 1.28 1.246 0.959 1.232 1.421 1.122 0.879 1.055
      0.725 0.69 0.86 1.088 1.05 0.718 1.022 0.98 0.876 1.012 1.015 0.912 0.944 1.161 1.051 1.083
      0.888 1.171 1.143 0.891 1.213 0.834 0.719 1.107 0.989 0.939 0.922 0.968 1.093 1.236
      """),
  ]
}

// A timber joins the group, but its own outer rings don't follow the reference.
pub fn with_ill_fitting_member() -> List<File> {
  [
    timber(
      "plate.txt",
      """
        4.42 5.18 4.65 5.41 2.44 4.53 5.01 4.38 2.08 2.1 3.39 2.32 3.18 3.76 3.51 2.31 3.61 3.76
        1.92 2.71 2.68 2.32 2.45 3.76 4.35 4.18 4.92 2.59 1.25 1.99 1.76 2.11 4.45 2.95 2.11 2.35
        1.78 2.12 2.19 2.52 2.92 1.82 1.32 1.98 1.8 1.77 1.92 2.44 2.15 1.69 2.77 1.84 2.0 1.24
        1.35 0.9 0.66 1.49 1.43 1.59 1.54 1.1 1.44 2.05 2.29 1.64 1.9 0.81 1.56 2.32 2.45 1.0 1.44
        1.73 1.51 1.69 1.46 1.31 1.52 2.42 1.51 1.06 2.09 2.8 2.6 1.67 1.75 2.02 1.2 1.5 1.76 1.05
        1.67 1.21 2.21 1.62 0.96 0.94 0.6 0.85 1.12 1.81 0.79 0.64 0.97 1.25 1.11 1.13 3.47 1.18
        1.07 1.16 1.04 1.49 0.81 1.74 2.36 1.57 2.11 1.45
        """,
    ),
    timber(
      "post.txt",
      """
        3.77 2.5 3.24 5.34 3.96 1.95 3.17 3.16 2.09 3.93 3.51 3.58 3.46 3.76 6.06 4.81 4.33 3.74
        1.72 1.92 2.91 2.71 4.59 3.2 2.78 3.87 2.19 2.02 2.85 2.15 1.97 2.01 1.46 2.26 2.79 2.33
        2.3 2.42 2.73 2.46 2.79 2.18 1.76 2.05 1.51 1.34 1.04 1.3 1.3 1.4 1.41 1.14 1.35 1.56 2.37
        2.65 3.18 0.98 2.2 2.04 2.87 1.46 1.28 1.71 1.09 1.71 1.49 1.5 1.34 2.33 2.09 1.56 2.32
        3.03 2.3 1.59 1.85 2.43 1.54 1.44 2.78 1.02 1.98 1.29 2.47 1.71 1.18 0.95 0.57 1.08 1.0
        1.18 1.1 0.77 1.2 1.25 1.18 1.45 3.49 1.01
        """,
    ),
    timber(
      "stud.txt",
      """
        5.37 4.8 5.39 5.56 2.24 3.06 2.94 3.67 2.97 2.43 2.94 2.15 2.9 3.48 2.8 1.95 2.08 2.35
        1.44 2.92 3.6 3.12 2.98 2.1 3.53 2.6 3.89 2.78 1.4 2.37 2.35 1.98 4.1 3.28 3.03 2.41 1.97
        1.2 3.96 1.94 1.72 1.69 1.31 1.78 2.32 1.77 1.81 2.67 2.68 2.12 2.38 1.67 2.11 1.57 1.08
        1.13 0.77 1.19 1.09 1.31 1.32 1.43 1.2 2.09 2.53 1.15 1.86 1.04 1.79 1.88 1.69 1.74 0.89
        1.48 1.05 1.32 1.74 1.52 1.68 2.16 2.37 1.66 2.2 1.99 1.88 1.25 1.27 1.64 1.6 2.0
        """,
    ),
    oak(
      """
        0.756 1.009 1.055 0.737 1.071 0.823 1.024 1.404 0.988 0.811 0.927 1.073 0.688 0.672 0.667
        0.743 0.776 1.052 1.039 0.783 1.044 1.381 1.743 1.861 1.462 0.932 1.137 1.236 0.932 0.71
        0.517 1.02 0.794 1.073 0.843 1.024 0.781 1.29 0.8 0.64 1.002 0.901 0.837 0.771 1.22 1.553
        0.986 1.319 1.492 0.905 0.911 0.976 1.135 1.028 1.386 0.817 1.039 0.62 0.896 1.272 0.975
        0.985 1.079 0.844 0.831 1.197 1.042 1.144 1.21 1.426 1.262 1.244 1.422 0.968 0.893 0.927
        0.817 0.826 0.741 0.781 0.893 1.042 0.79 0.932 0.918 0.955 0.988 1.163 0.906 0.995 0.909
        0.94 0.889 1.051 1.052 0.942 0.87 1.049 1.024 0.926 1.583 0.797 0.881 1.66 1.56 1.328
        1.095 1.322 1.182 1.063 0.838 1.429 1.123 0.984 1.147 1.416 1.259 0.975 0.713 0.75 1.028
        0.82 0.891 0.766 0.663 1.003 0.826 0.765 0.948 1.358 0.885 0.912 0.883 0.582 0.86 0.747
        1.179 1.385 1.407 1.539 1.507 0.608 0.978 0.87 0.826 0.745 0.681 0.61 0.695 1.127 1.094
        1.253 1.134 0.669 1.054 1.239 0.966 1.666 1.062 1.212 1.134
        """,
      first_year: 1360,
    ),
  ]
}
