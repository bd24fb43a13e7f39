# Builds the C++ programs into dist/, against the library in dist/c. Run it from the project's top.
OUT = dist
CFLAGS = -O2
CXXFLAGS = -std=c++17 -O2 -Wall -Wextra
LIBRARY = $(OUT)/shotfinder_rt.o $(OUT)/shotfinder_try.o $(OUT)/c/libshotfinder.a

all: $(OUT)/list_shots $(OUT)/finder_test $(OUT)/film_test $(OUT)/scenes_test $(OUT)/lights_test \
     $(OUT)/edits_test

$(OUT)/%.o: $(OUT)/c/%.c $(OUT)/c/libshotfinder.a
	$(CC) $(CFLAGS) -c $< -o $@

$(OUT)/%: hosts/cpp/%.cpp $(wildcard hosts/cpp/*.hpp hosts/cpp/*/*.hpp) $(LIBRARY)
	$(CXX) $(CXXFLAGS) -I$(OUT)/c $< $(LIBRARY) -pthread -o $@

.SECONDARY:
