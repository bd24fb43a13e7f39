# Builds the C++ programs into dist/, against the library in dist/c. Run it from the project's top.
CFLAGS = -O2
CXXFLAGS = -std=c++17 -O2 -Wall -Wextra
LIBRARY = dist/shotfinder_rt.o dist/shotfinder_try.o dist/c/libshotfinder.a

all: dist/list_shots dist/finder_test dist/film_test dist/scenes_test dist/lights_test

dist/%.o: dist/c/%.c dist/c/libshotfinder.a
	$(CC) $(CFLAGS) -c $< -o $@

dist/%: hosts/cpp/%.cpp $(wildcard hosts/cpp/*.hpp) $(LIBRARY)
	$(CXX) $(CXXFLAGS) -Idist/c $< $(LIBRARY) -pthread -o $@

.SECONDARY:
